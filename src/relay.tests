import server/scenarios {
  PeerResponse, checkpoint, mail_relay_address, run_command, set_certificate_problem, set_peer,
}

fn mailbox(address: Str) -> smtp.Mailbox {
  smtp.Mailbox { name: "", address: smtp.Address.parse(address) else panic("it's valid") }
}

// A program that sends one mail, and prints how that went.
fn send_one() -> u8 {
  peer = settings.parse_peer(Env.get("RELAY") else panic("it's set")) else panic("it's valid")
  mail = smtp.Mail {
    sender: mailbox("xrd@lab.example"),
    to: [mailbox("ann@lab.example")],
    subject: "Cells",
    text: "5 Å\n.\nend\n",
  }

  Relay { peer, uses_tls: true }.send(mail, "0123456789") catch e {
    Console.print("{e.may_have_gone}: {e.reason}")
    return 1
  }

  0
}

fn with_relay(scene: fn()) {
  scenarios.run(send_one, autostart: false, settings: ["RELAY={mail_relay_address("smtp")}"], scene)
}

test "a mail arrives whole" with scenarios {
  with_relay(() => {
    since = checkpoint()
    expect run_command("").exit_code == 0
    [call] = since.outgoing_calls("MAIL") else panic("one mail is sent")
    expect since.outgoing_calls("MAIL ann@lab.example").size == 1
    expect call.header("message-id") == "<0123456789@lab.example>"
    expect call.body.lines() == ["5 Å", ".", "end"]
  })
}

test "a relay that isn't who it claims to be gets no mail" with scenarios {
  with_relay(() => {
    since = checkpoint()
    set_certificate_problem("smtp", :wrong_host)
    expect run_command("").stdout.starts_with("false: TLS failed: ")
    expect since.outgoing_calls("MAIL").is_empty()
  })
}

fn failure_under(response: PeerResponse) -> Text {
  set_peer("smtp", response)
  run_command("").stdout
}

test "a failure says why, and whether the mail may have gone" with scenarios {
  with_relay(() => {
    expect failure_under(:down) == "false: connection refused\n"
    expect failure_under(:status(451)).starts_with("false: the relay answered 451 ")
    expect failure_under(:status(550)).starts_with("false: the relay answered 550 ")
    expect failure_under(:drop) == "true: the relay closed the connection\n"
    expect failure_under(:stall) == "true: the peer timed out\n"
  })
}

table Piece  | text: Str {
  letter     | "a"
  digit      | "1"
  dot        | "."
  hyphen     | "-"
  underscore | "_"
  bracketed  | "[1.2]"
  ipv6       | "[IPv6:::1]"
}

test "a sender whose domain isn't a host name is refused" {
  expect parse_sender("xrd@a_b.example") is none
  expect parse_sender("xrd@lab.example") is not none
}

test "any sender's domain will do as a greeting, and in a Message-ID" (pieces: List<Piece>) {
  sender = parse_sender("xrd@{pieces.map(piece => piece.text).join("")}") else return
  expect smtp.Client.new(domain_of(sender), sender, [sender], smtp.Options {}) is not none
  var message = ""
  smtp.Mail { sender: mailbox(sender.as_str()), subject: "", text: "" }.write(
    Moment.epoch(),
    "0123456789",
    edit message,
  )
}
