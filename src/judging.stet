// The one place where a load's weight is judged, against the others of its month and stream.
import ./bands
import ./entries { Entry }
import ./fit { Sample, Weights }
import ./misfit { Misfit }
import ./screening
import ./state { Stream }

// One stream's bin weights, and the loads that were found implausible as those were fitted, by id.
pub data StreamFit { weights: Weights, misfits: Map<Text, Misfit> }

// Both are none if the load's weight isn't judged.
pub data Judgment { expected_kg: Int? = none, misfit: Misfit? = none }

// A load keeps what was found against it during the fit. Otherwise the finished weights decide.
pub fn StreamFit.judge(self, entry: Entry) -> Judgment {
  sample = entry.sample_to_judge() else return Judgment {}
  expected_kg = if @weights.loads > 0 { @weights.expected_kg(sample) } else { none }
  misfit = @misfits.get(entry.id) else screening.after_fitting(sample, expected_kg)
  Judgment { expected_kg, misfit }
}

// A small load is left out here, so only the finished weights judge it, and it judges no other.
pub fn fit_stream(entries: [Entry], stream: Stream) -> StreamFit {
  proved require entries.all_distinct(entry => entry.id)
  claim every entry in entries {
    if fit.is_small(entry.lifted) { not result.misfits.has(entry.id) }
  }

  claim every entry in entries {
    if entry.weighing.stream == stream and not result.misfits.has(entry.id) {
      passes_its_band(entry, entries)
    }
  }

  claim every entry in entries {
    if entry.weighing.stream == stream
        and not result.misfits.has(entry.id)
        and entry.sample_to_fit() is some(sample) {
      screening.could_weigh(sample.net_kg, sample.lifted)
        and screening.is_near(sample.net_kg, result.weights.expected_kg(sample))
    }
  }

  var ids = List<Text>(), samples = List<Sample>()
  for at, entry in entries {
    invariant ids.size == samples.size
    invariant identical(samples[..], samples_of(entries[..at], stream))
    invariant every done in entries[..at] {
      if done.weighing.stream == stream and done.sample_to_fit() is some(sample) {
        any i in 0..ids.size { ids[i] == done.id and identical(samples[i], sample) }
      }
    }

    invariant every id in ids {
      any done in entries { done.id == id and not fit.is_small(done.lifted) }
    }

    if entry.weighing.stream == stream
        and entry.sample_to_judge() is some(sample)
        and not sample.is_small() {
      ids.push(entry.id)
      samples.push(sample)
    }
  }

  screened = screening.screen(samples)
  var misfits = Map<Text, Misfit>()
  for i, id in ids {
    invariant every done in 0..i { screened.misfits[done] is none or misfits.has(ids[done]) }

    if screened.misfits[i] is some(misfit) { misfits[id] = misfit }
  }

  StreamFit { weights: screened.weights, misfits }
}

// The loads of one stream whose weight is judged, and that aren't small.
spec fn samples_of(entries: [Entry], stream: Stream) -> [Sample] {
  entries.filter_map(entry => if entry.weighing.stream == stream {
    entry.sample_to_fit()
  } else {
    none
  })
}

// Whether the median of its own stream's entries gives no reason to flag it.
pub spec fn passes_its_band(entry: Entry, entries: [Entry]) -> Bool {
  sample = entry.sample_to_fit() else return true
  bands.passes(sample, screening.possible(samples_of(entries, entry.weighing.stream)))
}
