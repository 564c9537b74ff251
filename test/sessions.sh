# Sessions that several of the scripts use. They read this file with `.`, and it isn't a test itself.

# Prints a session in which each of the users makes so many edits, and sends them to all the others
# over ordered connections.
everyone_edits() {
  users=$1 edits=$2 sides=
  for user in $users; do
    echo user $user: $(seq -f "$user%g" $edits)
    side=$user
    for sender in $users; do
      [ $sender != $user ] || continue
      echo user $sender-$user: $(seq -f "$sender%g@$user" $edits)
      for edit in $(seq $edits); do echo "message $sender$edit -> $sender$edit@$user"; done
      side="$side $sender-$user"
    done
    sides="${sides:+$sides | }$side"
  done
  echo "independent $sides"
}

# Prints a session in which two users take so many steps each, and no steps are independent.
two_users() {
  echo user ann: $(seq -f a%g $1)
  echo user bob: $(seq -f b%g $1)
}
