// Finds lasting changes in a stream of prediction errors.
