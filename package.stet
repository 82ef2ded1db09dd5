stet 55 sha384:26ddffcae810c9e652173bd82c143449b901fbec22662ef3d37be99e9c436ea6b13803723d2f2c6d0cbd96cded67af8a

// All that this program may access. If its code needs more, stet check says what to add.
limits src/main.stet
  may listen on ($HOST or 127.0.0.1):($PORT or 8080)
  may connect to $DATABASE_URL, $SMTP

  // One file says which rows a statement can reach. Plain SQL can reach any (stet doc POSTGRES).
  only src/access may use server/tables
  only src/reminders may use src/access.credentials_to_remind, src/access.credentials_to_mark
  only src/news, src/wording may use src/access.requests_to_mail
  only src/news may use src/access.bookings_to_mail, src/access.answers_to_mail
  only src/wording may use src/access.periods_to_mail
  only src/mail_order may use src/access.handovers
  only src/notices may use src/news.stet, src/wording.stet, src/mail_order.find_turn, src/mail_order.send_on_record
  only src/access may use owned.Whole.shared, members_sql.member_names
  only src/people may use members.allowed_by_app
  only src/main may use src/people.add_first_admin
  only src/sessions may use mail.Transport.implement
  only src/mailer, src/sessions may use mail.try_send_smtp, mail.try_send_smtp_if
  nobody may use db.unchecked, other opt-outs
