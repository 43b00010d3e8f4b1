// Limits how many wrong door codes an account can try.
