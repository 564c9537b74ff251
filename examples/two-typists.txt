# Ann and Bob each make two edits, and every edit is sent to the other.
user ann: ann-types ann-deletes
user bob: bob-types bob-bolds

# Each connection delivers in order, so it's written as a user too.
user to-bob: bob-gets-typing bob-gets-delete
user to-ann: ann-gets-typing ann-gets-bold

message ann-types   -> bob-gets-typing
message ann-deletes -> bob-gets-delete
message bob-types   -> ann-gets-typing
message bob-bolds   -> ann-gets-bold

# What happens in Ann's editor can't affect what happens in Bob's, except by a message.
independent ann to-ann | bob to-bob
