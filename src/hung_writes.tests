// Disks that hang whenever a scan's copy is written, though it can still be read.
import random
import server/scenarios
import ./helpers/scenes { with_drills }
import ./helpers/station { download, drill, members, ok, put, send, upload }
import ./helpers/troubles { Trouble, with_hung_writes }

with scenarios

test "a piece is confirmed on the spares if all of its disks hang on writes" {
  (copies, spares): (Int, List<Int>) = each((3, [4, 5, 6]), (1, [2]))
  with_drills(["--disks", "6", "--copies", "{copies}"], () => {
    upload("abc")
    with_hung_writes(members(), () => {
      expect put("station", "abc", "de") == ok("abcde")
      expect members() == spares and download() == "abcde"
    })
  })
}

test "with too few spares for that, it's refused for want of disks, and not of a good copy" {
  with_drills(() => {
    upload("abc")
    with_hung_writes([1, 2, 3], () => {
      expect put("station", "abc", "de") == "ERR too_few_disks"
      expect download() == "abc"
    })
  })
}

// ## Any mix of disks

// What happens to a disk just before the request.
type Fate = fine | hangs_on_writes | wiped | away(Trouble)

test "a request goes through if one copy can be read and enough disks written, and else says which" {
  set_time_limit(120s)
  var rng = random.new(u64(each(0..150)))
  copies = 1 + rng.below(3)
  disks = List.filled_by(copies + 1 + rng.below(3), at => at + 1)
  once: List<Fate> = [:fine, :hangs_on_writes, :wiped, :away(:failed), :away(:stalled)]
  kinds = once + [Fate.fine, :hangs_on_writes, :hangs_on_writes]
  fates = disks.map(_ => kinds[rng.below(kinds.size)])
  can_read = fates[..copies].any(fate => fate is :fine | :hangs_on_writes)
  writable = disks.filter(disk => fates[disk - 1] is :fine | :wiped)

  with_drills(["--disks", "{disks.size}", "--copies", "{copies}"], () => {
    upload("abc")
    with_hung_writes(disks.filter(disk => fates[disk - 1] is :hangs_on_writes), () => {
      // The rest comes all at once, or a round could repair the scan in between.
      drill(disks.filter(disk => fates[disk - 1] is :wiped), "wipe")
      for at, fate in fates {
        if fate is :away(trouble) { trouble.begin(at + 1) }
      }

      // A station that's refused tries again, and by then the scan may have no set of disks.
      is_piece = rng.below(3) > 0
      for _ in 0..2 {
        reply = if is_piece { put("station", "abc", "de") } else { send("station", "FINISH") }
        if not can_read {
          expect reply == "ERR no_good_copy"
        } else if writable.size < copies {
          expect reply == "ERR too_few_disks" and download() == "abc"
        } else {
          text = if is_piece { "abcde" } else { "abc" }
          expect reply == ok(text) and download() == text
          expect members().size == copies and members().all(disk => writable.has(disk))
          return
        }
      }
    })
  })
}
