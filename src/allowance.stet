// Limits what piles up under one signature, since each new text that has it is compared with all of
// that. Its signer is counted apart from everyone else, so nobody can use up their share.
import error
import ./signatures { Signature }
import ./state { Person, Share, State }

const max_wordings = 10_000
const max_bytes = 16 << 20

// What each share has used, for the signatures that one save adds to.
pub type Allowances { used: Map<((Text, Moment), Share), Used> }

data Used { wordings: Int = 0, bytes: Int = 0 }

pub fn Allowances.new() -> Allowances { Allowances { used: Map() } }

// Counts a wording that's about to be stored, and returns its share, or none if that's full.
pub fn Allowances.spend(
  edit self,
  state: State,
  signature: Signature,
  editor: Person,
  bytes: Size,
) -> Share? {
  (key, share) =
    (signature.key(), if editor.is_named(signature.name) { Share.signers } else { :others })
  edit used = @used.get_or_insert_by((key, share), () => used_so_far(state, key, share))
  if used.wordings >= max_wordings or used.bytes + bytes > max_bytes { return none }
  used.wordings += 1
  used.bytes += bytes
  share
}

fn used_so_far(state: State, signature: (Text, Moment), share: Share) -> Used {
  var used = Used {}
  for row in state.wordings.all_with_key(it => it.signature, signature) {
    bytes =
      row.read(it => if it.share == share { some(it.above.size + it.text.size) } else { none })
    used.bytes += bytes else continue
    used.wordings += 1
  }

  used
}

pub fn refusal() -> error.Error {
  error.new(422, "too much has been saved under one of these signatures", code: "signature_full")
}
