// Which tokens the real main starts with.
import json
import random
import system
import server/scenarios { HostProcess, main_host, start_command, write_bytes }
import ./main

with scenarios

fn with_tokens(setting: Str, scenario: fn(HostProcess)) {
  scenarios.run(main.main, autostart: false, settings: ["TOKENS={setting}"], () => {
    server = start_command("--listen 127.0.0.1:8090")
    _ = server.wait_for_exit(1s)
    scenario(server)
  })
}

fn expect_refusal(server: HostProcess) {
  expect server.exit_code() == 2
  expect server.stdout() == ""
  expect main_host().edit_disk(disk => disk.files.is_empty())
}

fn expect_sign_in(server: HostProcess, token: Str) {
  expect write_bytes("tpc", "AUTH {token}\n", 1s).bytes() == "OK tpc\n"
  server.signal(:term)
  expect server.wait_for_exit(10s) == 0
}

test "the server doesn't start with a token that AUTH can't carry, and says whose it is and why" {
  (token, reason) = each(
    ("correct horse battery staple", "has whitespace in it"),
    ("horse\n", "has whitespace in it"),
    ("horse{"e".repeat(8_183)}", "is longer than 8187 bytes"),
    ("horse{"e".repeat(20_000)}", "is longer than 8187 bytes"),
    ("", "is empty"),
    (system.decode_file_name(concat(["horse", [0xff]])), "isn't UTF-8"),
  )

  with_tokens("operator:change-me-operator,tpc:{token}", server => {
    expect_refusal(server)
    expect server.stderr() == "error: TOKENS: the token of tpc {reason}\n"
  })
}

test "the longest token signs in" {
  token = "e".repeat(8_187)
  with_tokens("operator:change-me-operator,tpc:{token}", server => expect_sign_in(server, token))
}

// It may have any ASCII character but NUL, or a longer one, and may be about as long as a line.
fn random_token(edit rng: random.Rng) -> Text {
  odd: List<Text> = [" ", " ", "\t", "\r", ":", "\\", "é", "\u{a0}", "\u{2028}", "HTTP/1.1"]
  var pieces: List<Text> = ["horse"]
  for _ in 0..rng.below(3) { pieces.push(odd[rng.below(odd.size)]) }
  for _ in 0..rng.below(3) { pieces.push("{Char(u8(1 + rng.below(127)))}") }
  if rng.below(3) == 0 { pieces.push("e".repeat(8_175 + rng.below(10))) }
  rng.shuffle(edit pieces)
  pieces.join("")
}

test "every token that the server starts with can sign in, in either form of TOKENS" (
  seed: u64,
  is_json: Bool,
) {
  var rng = random.new(seed)
  token = random_token(edit rng)

  // Only JSON can hold a comma.
  setting = if is_json or token.has(',') {
    " \{{json.quote(token)}: \"tpc\"}"
  } else {
    "tpc:{token}"
  }

  with_tokens(setting, server => {
    expect not server.stderr().contains("horse")
    is_plain = token.size <= 8_187 and token.bytes.all(byte => byte > ' ' and byte is not '"' | 127)
    if is_plain or server.exit_code() is none {
      expect_sign_in(server, token)
    } else {
      expect_refusal(server)
    }
  })
}
