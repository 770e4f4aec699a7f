// What becomes of an address that gets a 400 or 422.
//
// A bad key can get one for a good address. So the address is held until the service takes another
// in the same run, which shows that the settings work, and only then is it rejected for good. One
// that's still held when the run ends has no answer, and a later run tries it again.
import ./answers { Countries, Recorded }
import ./checkpoint { Answered, Checkpoint, Failed }
import ./geocoder { Verdict }

pub type BadRequests { pub readonly held: List<Text>, pub readonly do_settings_work: Bool }

pub fn BadRequests.new() -> BadRequests { BadRequests { held: [], do_settings_work: false } }

// Takes note of each address's last verdict. Returns the addresses that this has rejected.
pub fn BadRequests.note(
  edit self,
  address: Str,
  verdict: Verdict,
  countries: Countries?,
  edit saved: Checkpoint,
) -> List<Text> {
  proved require saved.is_on_disk()

  if verdict.is_taken() { @do_settings_work = true }
  if verdict is :bad_request {
    @held.push(address)

    // However this run ends, the next one will try the other addresses first.
    if not @do_settings_work { saved.record(:failed(Failed { address })) }
  }

  if not @do_settings_work { return [] }
  reject_all(@held, countries, edit saved)
  replace(edit @held, [])
}

pub fn BadRequests.advise_if_held(self) {
  if not @held.is_empty() {
    Log.line("the service took no address, so check GEOCODER_URL and the key")
  }
}

fn reject_all(addresses: [Text], countries: Countries?, edit saved: Checkpoint) {
  proved require saved.is_on_disk()
  claim if succeeds { saved.is_on_disk() }

  spec rejection = Recorded { answer: :rejected, countries }

  // It rejects each of those addresses, and changes no other answer or the wait.
  claim if succeeds {
    every address in addresses { saved.progress.answers.get(address) == rejection }
  }

  claim every other: Text {
    saved.progress.answers.get(other) == (old saved.progress.answers).get(other)
      or (addresses.has(other) and saved.progress.answers.get(other) == rejection)
  }

  claim saved.progress.last_wait == old saved.progress.last_wait
  claim before Checkpoint.record(_, event) {
    event is :answered(answered)
      and answered.answer is :rejected
      and addresses.has(answered.address)
  }

  for done, address in addresses {
    invariant saved.is_on_disk()
    invariant every i in 0..done { saved.progress.answers.get(addresses[i]) == rejection }

    saved.record(:answered(Answered { address, answer: :rejected, countries }))
  }
}
