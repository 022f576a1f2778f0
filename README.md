# leaks

Finds secret fields that can be rebuilt from released ones, and chooses what else to hold back.
