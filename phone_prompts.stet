// Turns a support message into the recorded clips and pauses that say it over the phone.
