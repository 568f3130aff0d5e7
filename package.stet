stet 55 sha384:26ddffcae810c9e652173bd82c143449b901fbec22662ef3d37be99e9c436ea6b13803723d2f2c6d0cbd96cded67af8a

// All that this program may access. If its code needs more, stet check says what to add.
limits src/main.stet
  // src/backlog only asks whether the two streams are one file, as they are after `2>&1`.
  may read args, /dev/stdout, /dev/stderr
  may edit $--sent-log, sent-mail.log, $--history
  may connect to $--relay
  only src/login may use settings.Secret.expose
  only src/relay may use src/login.Login.sign_in
  only src/relay may use network
  only src/mailer may use src/relay.Relay.open_session
  only src/backlog may use Exec.standard_stream
  only src/delivery may use src/delivery.Mailer.send
  nobody may use smtp.allow_sign_in_without_tls
