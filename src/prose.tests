import ./listening { heard }

expect heard("We’ve FIXED it. (Really!)") == "we've fixed it, really"
expect heard("Your follow-up is with Dr. Müller") == "your follow up is with dr müller"
expect heard("Write to help@example.com.") == "write to help at example dot com"
expect heard("Left & right - \"both\" done") == "left and right, both done"
expect heard("Ready ✓") == "ready ✓"
