// Exports that the tests of the reading and of the page share.

pub const dashed_chat = """
  31/12/2026, 21:00 - Messages and calls are end-to-end encrypted. Tap to learn more.
  31/12/2026, 21:04 - Bo: <Media omitted>
  31/12/2026, 21:05 - Ann Lee: Home soon
  31/12/2026, 21:06 - Bo: Shopping list: bread
  and 2 lemons
  31/12/2026, 21:07 - Ann Lee: bread at 6:30 <This message was edited>
  31/12/2026, 21:08 - Bo: This message was deleted
  31/12/2026, 21:09 - Ann Lee: awww.look https://www.example.com/cats?id=7 kittens
  31/12/2026, 21:10 - Bo: WWW.example.com
  31/12/2026, 21:11 - Bo: home
  """

pub const bracketed_chat = """
  [1/2/27, 9:04:01 PM] Us two: \u{200e}Messages and calls are end-to-end encrypted.
  \u{200e}[1/2/27, 9:05:00 PM] Ann: \u{200e}image omitted
  [1/2/27, 9:05:09\u{202f}PM] Bo: goodnight moon
  [1/2/27, 9:06:30 pm] Ann: the image omitted my ears
  [1/2/27, 9:07:00 PM] Bo: \u{200e}Missed voice call
  """

pub const group_chat = """
  Exported on Sunday
  31.12.26 21:05 - Cy: zebra
  31.12.26 21:06 - Ann: tea
  31.12.26 21:07 - Cy: zebra again
  31.12.26 21:08 - Cy added Bo
  to the group
  31.12.26 21:09 - Bo:
  cake
  31.12.26 21:10 - Ann: more tea
  31.12.26 21:11 - Cy: zebra
  """
