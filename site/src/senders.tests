import ./chat { read_chat }
import ./chat_samples { bracketed_chat, dashed_chat, group_chat }

fn senders_listed(export: Str) -> List<Text> {
  senders_in(read_chat(export)).map(sender => "{sender.name} {sender.messages}")
}

test "senders are listed by how many of their messages were kept" {
  expect senders_listed(dashed_chat) == ["Ann Lee 3", "Bo 2"]
  expect senders_listed(group_chat) == ["Cy 3", "Ann 2", "Bo 1"]
  expect senders_listed("").is_empty()
}

test "a tie goes to whoever wrote the first message that was kept" {
  expect senders_listed(bracketed_chat) == ["Bo 1", "Ann 1"]
}

test "a sender's text has their messages in order, with a blank line between" {
  chat = read_chat(group_chat)
  expect text_by("Ann", chat) == "tea\n\nmore tea" and text_by("Bo", chat) == "cake"
}
