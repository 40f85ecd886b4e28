// The mail relay, and who mail is from.
import settings
import smtp
import server/mail

// SMTP is the relay's HOST:PORT, and SMTP_LOGIN is its login if it needs one.
pub fn relay_from_settings() -> mail.Relay {
  relay = mail.relay("SMTP")
  if settings.has("SMTP_LOGIN") { relay.with_login_from_env("SMTP_LOGIN") } else { relay }
}

pub fn sender_from_settings() -> smtp.Address {
  settings.parsed("MAIL_FROM", text => smtp.Address.parse(text), "an email address")
    else fail settings.invalid("MAIL_FROM", "it isn't set")
}

// The address that main has read from the settings.
pub fn sender() -> smtp.Address { settings.Given<smtp.Address>.get() }

pub fn message(to: smtp.Address, subject: Str, text: Str) -> smtp.Mail {
  smtp.Mail {
    sender: smtp.Mailbox { name: "Water Change Planner", address: sender() },
    to: [smtp.Mailbox { name: "", address: to }],
    subject,
    text,
  }
}
