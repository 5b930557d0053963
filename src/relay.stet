// Hands a mail to the lab's relay, over a connection of its own.
import error
import net
import settings
import smtp
import tasks
import tls { Tls }

// RFC 5321 allows a relay this long for its slowest reply.
const reply_timeout = 10m

pub data Relay { peer: settings.Peer, uses_tls: Bool }

// `may_have_gone` is true if the relay got the whole mail, and didn't say what became of it.
pub data NotSent { reason: Text, may_have_gone: Bool }

fn not_sent(client: smtp.Client, failure: smtp.Failure) -> NotSent {
  reason: Text = match failure {
    :refused => "the relay answered {client.code} {client.last_reply_text}"
    :malformed => "the relay's reply isn't SMTP"
    :no_tls => "the relay doesn't offer STARTTLS"
    :no_auth_method | :no_eight_bit | :no_utf8 | :wrong_state => panic("none of these is asked for")
  }

  problem = client.to_error(failure, body_ended: client.stage() is :end_of_data)
  NotSent { reason, may_have_gone: not problem.had_no_effect() }
}

// Sends what's in `out`, and reads until the client has something else for its caller to do.
fn exchange(connection: net.Conn, edit client: smtp.Client, edit out: List<u8>) -> smtp.Step {
  loop {
    connection.add(out)
    out.clear()
    reply = connection.next() else fail error.other("the relay closed the connection")
    step = client.read(reply, edit out)
    if step is not :need_input { return step }
  }
}

fn Relay.start_tls(self, connection: net.Conn) {
  outcome = Tls.connect(connection, @peer.host, [], none, none)
  if outcome is not :secured {
    fail error.other("TLS failed: {tls.describe_connect(outcome)}")
  }
}

fn Relay.converse(self, edit client: smtp.Client, message: Str) {
  connection = net.connect(@peer.host, @peer.port)
  var out = List<u8>()
  loop {
    match tasks.limit_waits(reply_timeout, () => exchange(connection, edit client, edit out)) {
      :start_tls => {
        @start_tls(connection)
        _ = client.confirm_tls(edit out)
      }
      :send_body => {
        if not client.write_data(message, edit out) { panic("the client asked for the body") }
        _ = client.end_data(edit out)
      }
      :sent => {
        // The relay has the mail, whatever happens to the QUIT.
        connection.add(out) catch _ {}
        return
      }
      :failed(failure) => fail not_sent(client, failure)
      :need_input | :sign_in | :partly_sent => panic("there's one recipient, and no sign-in")
    }
  }
}

fn domain_of(address: smtp.Address) -> Str {
  address.as_str().cut_last('@').1 else panic("an address has a domain")
}

// The sender's domain is also the name that greets the relay, which has stricter rules.
pub fn parse_sender(text: Str) -> smtp.Address? {
  sender = try smtp.Address.parse(text)
  _ = try smtp.Client.new(domain_of(sender), sender, [sender], smtp.Options {})
  sender
}

// Returns only once the relay has accepted the mail. Its sender comes from `parse_sender`, and `id`
// goes into its Message-ID.
pub fn Relay.send(self, mail: smtp.Mail, id: Str) {
  require mail.to.size == 1, 8 <= id.size <= 60

  claim before smtp.Client.new(_, _, recipients, _) {
    recipients.size == 1 and recipients[0].as_str() == mail.to[0].address.as_str()
  }

  // The relay is given this mail's text, and has to have accepted it.
  claim before smtp.Client.write_data(_, chunk, _) {
    any Clock.now() returned now { chunk == mail.full_text(now, id) }
  }

  claim if succeeds { smtp.Client.read returned :sent }

  var message = ""
  mail.write(Clock.now(), id, edit message) catch e { panic("a report is a valid mail: {e}") }

  sender = mail.sender.address
  options = smtp.Options { start_tls: if @uses_tls { :required } else { :never } }
  var client = smtp.Client.new(domain_of(sender), sender, [mail.to[0].address], options)
    else panic("parse_sender tried this domain")

  @converse(edit client, message) catch error.Error(problem) {
    fail NotSent { reason: "{problem.reason}", may_have_gone: client.stage() is :end_of_data }
  }
}
