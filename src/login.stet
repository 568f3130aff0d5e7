// The relay's user name and password. No other module can read the password, and nothing can print,
// log or trace it.
import settings
import smtp

sealed Hidden

pub type Login { user: Text, password: Hidden<Text> }

// The password comes from the environment, since other users can see a command line. Returns none
// if it isn't set.
pub fn for_user(user: Str) -> Login? {
  secret = try settings.secret("RELAY_PASSWORD")
  password: Text = copy Str(secret.expose())
  Login { user, password: Hidden(password) }
}

// This adds the credentials to `out`, which must go nowhere but to the relay.
pub fn Login.sign_in(self, edit client: smtp.Client, edit out: List<u8>) -> smtp.Step {
  client.sign_in(@user, reveal @password, edit out)
}
