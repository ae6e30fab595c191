// What account_mail, change_mail and request_mail have in common.
import logging
import smtp
import server/jobs
import server/mail
import server/members { Member }
import ../share/branch
import ./mail_settings
import ./mail_settings { Mailer }

// Runs a sender until the server stops. If the settings are wrong, `warn_of_bad_settings` says so
// once for all of them.
pub fn run(sender: fn(Mailer)) {
  mailer = mail_settings.mailer() catch _ { return }
  sender(mailer)
}

pub fn warn_of_bad_settings() {
  _ = mail_settings.mailer() catch e {
    logging.warn("nobody can join, be invited or reset a password, since mail can't be sent: {e}")
    return
  }
}

pub fn envelope(mailer: Mailer, address: smtp.Address, subject: Str, text: Str) -> smtp.Mail {
  smtp.Mail {
    sender: smtp.Mailbox { name: branch.name, address: mailer.sender },
    to: [smtp.Mailbox { name: "", address }],
    subject,
    text,
  }
}

// This is for a job, which is tried again if it fails. A slow relay gives an email time to go out
// of date. It's then dropped, unless the relay has all of it, and either way the job starts afresh.
pub fn post(mailer: Mailer, member: Member, subject: Str, text: Str, is_current: fn() -> Bool) {
  address = smtp.Address.parse_international(member.name) else return
  if member.disabled { return }

  message = envelope(mailer, address, subject, text)
  verdict = mail.try_send_smtp_if(mailer.relay, "", message, confirm: () => is_current())
  if not is_current() { fail jobs.again_in(0s) }
  jobs.require_sent(verdict)
}
