// How the rests beside an added duty join a notice that's already there.
import ./old_times
import ./short_rest { Change, ShortRest }
import ./terms { gave_old_times, names }
import ./warned { Warned }

// A notice's rests, followed by those in `found` that it doesn't already show. A duty that it has
// named keeps those old times, so a notice never gives one duty two sets of them.
pub fn with_gained(noticed: [ShortRest], found: [ShortRest]) -> List<ShortRest> {
  // No rest is lost or left out.
  claim result.size >= noticed.size and result[..noticed.size] == noticed
  claim every short in found {
    any shown in result { stands_for(shown, short, noticed) }
  }

  // None is made up, or shown twice.
  claim every at in noticed.size..result.size {
    not result[..at].has(result[at])
      and any short in found { stands_for(result[at], short, noticed) }
  }

  warned = Warned.of(noticed)
  var rests = copy noticed, shown = Set.of(noticed)
  for done, short in found {
    invariant every it: ShortRest { shown.has(it) == rests.has(it) }
    invariant rests.size >= noticed.size and rests[..noticed.size] == noticed
    invariant every at in 0..done {
      any it in rests { stands_for(it, found[at], noticed) }
    }

    invariant every at in noticed.size..rests.size { not rests[..at].has(rests[at]) }
    invariant every at in noticed.size..rests.size {
      any it in found { stands_for(rests[at], it, noticed) }
    }

    gained = ShortRest {
      last: Change { ..short.last, old_times: old_times.on_gaining(short.last, warned) },
      next: Change { ..short.next, old_times: old_times.on_gaining(short.next, warned) },
    }

    prove stands_for(gained, short, noticed)
    if shown.add(gained) { rests.push(gained) }
  }

  rests
}

// ## Terms for the claims

spec fn stands_for(shown: ShortRest, found: ShortRest, noticed: [ShortRest]) -> Bool {
  is_gained_from(shown.last, found.last, noticed)
    and is_gained_from(shown.next, found.next, noticed)
}

spec fn is_gained_from(shown: Change, found: Change, noticed: [ShortRest]) -> Bool {
  shown.duty_id == found.duty_id
    and shown.new_times == found.new_times
    and if names(noticed, found.duty_id) {
      gave_old_times(noticed, found.duty_id, shown.old_times)
    } else {
      shown.old_times == found.old_times
    }
}
