// Proofs that take several calls of the real queries and mutations. Nothing runs this code.
import calls { Seen }
import server/backend { Tx, User }
import ./board { is_offered }
import ./reading { Report }
import ./records { Note }
import ./state { State }
import ./validity { is_valid }
import ./walk { Turn }

// The board offers a tester for a step that isn't green exactly when their next unaided pass would
// turn it green. That holds whether or not they open the step, or its rewrite, in between.
pub fn unspoiled_pass_is_green(
  edit db: State,
  edit tx: Tx,
  writer: User,
  tester: User,
  id: Text,
  position: Size,
  opens_first: Bool,
  seen: Seen<Turn>,
  note: Note,
) -> ProofOnly<Bool> {
  claim if succeeds and is_valid(old db) { result }

  before = board.of(writer, db, id)
  signal = before.signals.get(position) else return proof_only(true)
  if signal.lamp is :green or seen.value.step_id != signal.id { return proof_only(true) }

  if opens_first { walk.open(tester, edit db, id, signal.id) }
  walk.log(tester, edit db, edit tx, id, seen, Report { outcome: :worked, note })
  after = board.of(writer, db, id)
  is_green = after.signals.get(position)?.lamp == :green
  proof_only(is_green == is_offered(before.reserves, tester.id, signal.number))
}
