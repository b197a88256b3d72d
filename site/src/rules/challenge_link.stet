// A challenge as a code for a link: a checksum, "_", and its site and par as JSON in base64.
// Without the checksum, a slip in one character could make another allowed site.
import codec
import crc
import json { Json }
import ./challenge { Challenge }
import ./layout { Layout }
import ./throw { Throw }

// An ordinary challenge's code doesn't mention spin, so it's the same as it has always been.
data Contents { layout: Layout, par: Throw, is_no_spin: Bool = false }

Contents is Json {
  is_saved = true
  omits_defaults = true
}

fn contents_of(challenge: Challenge) -> Contents {
  Contents { layout: challenge.layout, par: challenge.par, is_no_spin: challenge.is_no_spin }
}

fn seal(bytes: [u8]) -> Text {
  "{crc.crc32(0, bytes)}_{codec.base64_with(bytes, codec.base64_url_safe)}"
}

fn unseal(code: Str) -> List<u8>? {
  (checksum, some(body)) = code.cut('_') else return none
  bytes = try codec.from_base64_exact(body, codec.base64_url_safe)
  if checksum.to_int() == Int(crc.crc32(0, bytes)) { bytes } else { none }
}

proof fn unseals(bytes: [u8]) { claim unseal(seal(bytes)) == some(bytes) }

pub fn write(challenge: Challenge) -> Text { seal(json.encode(contents_of(challenge))) }

pub fn parse(code: Str) -> Challenge? {
  contents = try json.try_decode<Contents>(try (try unseal(code)).utf8())
  Challenge.of(contents.layout, contents.par, is_no_spin: contents.is_no_spin)
}

// A friend gets the very site and par that were sent, so any throw scores there what it did here.
pub proof fn arrives_whole(sent: Challenge) {
  claim if write(sent) returns code and parse(code) returns parsed {
    parsed is some(got)
      and identical(got.layout.site(), sent.layout.site())
      and got.par == sent.par
      and got.is_no_spin == sent.is_no_spin
      and got.goals == sent.goals
  }

  unseals(json.encode(contents_of(sent)))
}
