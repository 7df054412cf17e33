// Finds the signs in a sign language dictionary that learners could confuse.

pub module
