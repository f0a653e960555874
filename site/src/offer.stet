// Which of a chat's senders is offered to each writer.
import unicode
import ./senders { Sender }
import ./writers { name_taken_from }

// A place in the list of senders, for each writer.
pub data Pairing { first: Int, second: Int }

// `first` and `second` are the names that the writers will keep, if any.
pub fn offer(senders: [Sender], first: Text?, second: Text?) -> Pairing {
  require senders.size >= 2
  claim 0 <= result.first < senders.size and 0 <= result.second < senders.size
  claim result.first != result.second

  // If there's a sender with each writer's name, neither writer gets someone else's words.
  claim every i, one in senders {
    every j, other in senders {
      if i != j and is_called(one, first) and is_called(other, second) {
        is_called(senders[result.first], first) and is_called(senders[result.second], second)
      }
    }
  }

  // A writer gets the first sender who has their name, and the first writer is served first.
  spec first_is_matched = is_called(senders[result.first], first)
  spec second_is_matched = is_called(senders[result.second], second)
  claim every at, sender in senders {
    if is_called(sender, first) { first_is_matched and result.first <= at }
  }

  claim every at, sender in senders {
    if is_called(sender, second) and not (first_is_matched and at == result.first) {
      second_is_matched and result.second <= at
    }
  }

  // Any other writer gets the first sender who's left.
  claim every at in 0..result.first {
    first_is_matched or (second_is_matched and at == result.second)
  }

  claim every at in 0..result.second { second_is_matched or at == result.first }

  first_match = find_called(senders, first, taken: none)
  second_match = find_called(senders, second, taken: first_match)
  for_first = first_match else first_left(second_match)
  Pairing { first: for_first, second: second_match else first_left(for_first) }
}

fn find_called(senders: [Sender], name: Text?, taken: Int?) -> Int? {
  for at, sender in senders {
    if taken != at and is_called(sender, name) { return at }
  }

  none
}

fn first_left(taken: Int?) -> Int {
  if taken == 0 { 1 } else { 0 }
}

fn is_called(sender: Sender, name: Text?) -> Bool {
  name is some(kept) and unicode.name_key(name_taken_from(sender.name)) == unicode.name_key(kept)
}
