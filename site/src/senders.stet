// Who wrote in a chat, and what each of them wrote.
import ./chat { Message }

// `first_at` is the place in the chat of their first message.
pub data Sender { key name: Text, messages: Int, first_at: Int }

spec fn is_true_to(sender: Sender, chat: [Message]) -> Bool {
  sender.messages == chat.count(message => message.sender == sender.name)
    and 0 <= sender.first_at < chat.size
    and chat[sender.first_at].sender == sender.name
    and every earlier in 0..sender.first_at { chat[earlier].sender != sender.name }
}

// The sender with the most messages comes first, and a tie goes to whoever wrote first.
pub fn senders_in(chat: [Message]) -> List<Sender> {
  claim every sender in result { is_true_to(sender, chat) }
  claim every message in chat {
    any sender in result { sender.name == message.sender }
  }

  claim every later in 0..result.size {
    every earlier in 0..later { result[earlier].name != result[later].name }
  }

  claim every i in 1..result.size {
    result[i - 1].messages > result[i].messages
      or (result[i - 1].messages == result[i].messages
        and result[i - 1].first_at < result[i].first_at)
  }

  var senders = Map<Text, Sender>()
  for at, message in chat {
    invariant every name, sender in senders {
      sender.name == name and is_true_to(sender, chat[..at])
    }

    invariant every earlier in 0..at { senders.has(chat[earlier].sender) }

    newcomer = Sender { name: message.sender, messages: 0, first_at: at }
    senders.get_or_insert(message.sender, newcomer).messages += 1
  }

  senders.values().sorted_by(sender => (-sender.messages, sender.first_at))
}

// The blank lines stop a quotation from running from one message into the next.
pub fn text_by(name: Str, chat: [Message]) -> Text {
  claim result == chat.filter(message => message.sender == name).map(it => it.text).join("\n\n")

  var texts = List<Text>()
  for message in chat {
    if message.sender == name { texts.push(message.text) }
  }

  texts.join("\n\n")
}

// Whatever anyone else wrote, and wherever they wrote it, none of it reaches a sender's text.
pub proof fn others_leave_no_trace(
  name: Str,
  before: [Message],
  other: Message,
  after: [Message],
  chat: [Message],
  without: [Message],
) {
  require other.sender != name
  require chat == before + [other] + after and without == before + after
  claim text_by(name, chat) == text_by(name, without)
}
