import ./listening { heard, repeated }

expect heard("9:00, 09:05, 17:00") == "nine o'clock, nine oh five, seventeen hundred"
expect heard(each("2:10pm", "2.10 PM", "2:10 p.m.")) == "two ten letter_p letter_m"
expect heard("9 a.m. today") == "nine letter_a letter_m today"
expect heard("9 a.m. Thanks") == "nine letter_a letter_m, thanks"
expect heard("24:61") == "two, four, colon, six, one"
expect heard("9 amplifiers") == "nine amplifiers"
expect repeated("10:50") == "ten fifty, that is one zero five zero"
