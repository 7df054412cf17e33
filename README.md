# signpairs
A Stet package that finds the signs in a sign language dictionary that learners could confuse.
