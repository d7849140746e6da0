// Finds the few slices of traffic that explain a rise in errors.
