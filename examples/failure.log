# The two documents differed after this run.
bob-types
ann-types
bob-gets-typing
ann-deletes
bob-bolds
ann-gets-typing
bob-gets-delete
ann-gets-bold
