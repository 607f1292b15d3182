// A mail relay that a scene plays line by line, so that it can act in the middle of an email.
import server/scenarios { TestClient, becomes_true, listen_at, write }
import ./helpers

pub fn with_played_relay(scene: fn()) {
  helpers.with_settings(["SMTP=127.0.0.1:2525", "SMTP_TLS=false"], () => {
    listen_at("relay", 2525)
    scene()
  })
}

// Sends the relay's next line, and returns what the server says to it.
pub fn say(line: Str, patience: Duration = 2s) -> Text {
  write("relay", "{line}\r\n", patience).map(reply => copy reply.body).join("")
}

// Answers the server's next connection, until it has named the recipient.
pub fn await_recipient() -> Text {
  listen_at("relay", 2525)
  expect say("220 relay", patience: 15m).starts_with("EHLO")
  expect say("250 relay").starts_with("MAIL FROM")
  say("250 ok")
}

// The same, until it asks to send the text.
pub fn await_data() {
  expect await_recipient().starts_with("RCPT TO")
  expect say("250 ok").starts_with("DATA")
}

// Lets the server send the text, and returns whether it completed the email.
pub fn take_text() -> Bool { say("354 go on").ends_with("\r\n.\r\n") }

// Accepts the server's next email, and returns its text.
pub fn accept_email() -> Text {
  await_data()
  text = say("354 go on")
  expect text.ends_with("\r\n.\r\n")
  _ = say("250 taken")
  text
}

// Refuses the address of the server's next email, and waits for this amendment's to show as failed.
pub fn fail_email(planner: TestClient, amendment_id: Int) {
  _ = await_recipient()
  _ = say("550 5.1.1 no such user")
  expect becomes_true(1m, () => helpers.status_of(planner, amendment_id) == "failed")
}

// Whether the server stays away for longer than any wait between tries.
pub fn stays_away() -> Bool {
  listen_at("relay", 2525)
  write("relay", "220 relay\r\n", 15m).all(reply => reply.end is :refused)
}
