// Sends the server's email, through the relay that the settings name.
import error
import settings
import smtp
import server/mail

pub fn relay_from_settings() -> mail.Relay {
  relay = mail.relay("SMTP")
  if settings.has("SMTP_LOGIN") { relay.with_login_from_env("SMTP_LOGIN") } else { relay }
}

pub data Mailer { sender: smtp.Address }

pub fn Mailer.from_settings() -> Mailer {
  sender = settings.parsed("MAIL_FROM", text => smtp.Address.parse(text), "an email address")
    else fail settings.invalid("MAIL_FROM", "it isn't set")
  Mailer { sender }
}

// Makes one attempt. Mails with the same `key` get the same Message-ID, unless that's "".
pub fn Mailer.try_send(
  self,
  to: smtp.Address,
  subject: Str,
  text: Str,
  key: Str = "",
) -> error.Verdict<Text> {
  sender = smtp.Mailbox { name: "Overnight sequence runner", address: @sender }
  mail.try_send(key, smtp.Mail {
    sender,
    to: [smtp.Mailbox { name: "", address: to }],
    subject,
    text,
  })
}
