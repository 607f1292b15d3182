stet 55 sha384:26ddffcae810c9e652173bd82c143449b901fbec22662ef3d37be99e9c436ea6b13803723d2f2c6d0cbd96cded67af8a

// All that this program may access.
limits src/main.stet
  may listen on ($HOST or 127.0.0.1):($PORT or 8080)
  may connect to $DATABASE_URL
  may connect to $SMTP

  // One file says how a statement can reach each table.
  only src/access may use server/tables

  // One file has the rule that lets an admin disable an earlier one.
  only src/planners may use members.allowed_by_app

  // Only an added duty's rest revives a notice that wasn't needed.
  only src/adding may use src/deliveries.gain

  // Only the module that works out an email may ask for it to be cleared or dismissed.
  only src/emails may use src/deliveries.clear, src/deliveries.dismiss

  // Every email goes through the check at the last moment.
  only src/outbox may use server/mail
  nobody may use mail.send, mail.try_send, mail.try_send_smtp
  nobody may use db.unchecked
