// What the radios have said when they were asked how they are.
import ./job { Firmware, Job }
import ./radios { Radios, Status }

pub type Reply = silent | on_old(version: Text, has_firmware: Bool) | on_new

// A radio can be asked several times, and can answer and then fall silent.
pub type Heard {
  pub readonly reply: Reply = :silent,        // to the latest question
  pub readonly last_answer: Reply = :silent,  // This is only silent if it never answered.
  pub readonly was_asked: Bool = false,
}
  claim @reply is :silent or @reply == @last_answer
  claim @was_asked or @last_answer is :silent

pub fn Heard.new() -> Heard { Heard {} }

pub fn Heard.add(edit self, reply: Reply) {
  claim @reply == reply and @was_asked
  claim @last_answer == if reply is :silent { old @last_answer } else { reply }

  @was_asked = true
  @reply = reply
  if reply is not :silent { @last_answer = reply }
}

pub fn reply_for(firmware: Firmware, status: Status) -> Reply {
  claim (result is :on_new) == (status.version == firmware.version)
  claim if result is :on_old(_, true) { status.staged == firmware.sha256 }

  if status.version == firmware.version { return :on_new }
  :on_old(status.version, status.staged == firmware.sha256)
}

// Whether this radio has itself given a status that means this reply. Silence needs none.
pub spec fn has_said(job: Job, radio: Int, reply: Reply) -> Bool {
  reply is :silent
    or any Radios.status(name) returned :answered(status) {
      job.mesh.names.get(radio) == name and means(job.firmware, status, reply)
    }
}

pub spec fn means(firmware: Firmware, status: Status, reply: Reply) -> Bool {
  match reply {
    :silent => false
    :on_new => status.version == firmware.version
    :on_old(version, has_firmware) => status.version == version
      and version != firmware.version
      and has_firmware == (status.staged == firmware.sha256)
  }
}

// Whether each radio that has answered any question is known to have.
pub spec fn misses_no_answer(job: Job, heard: [Heard]) -> Bool {
  every Radios.status(name) returned answer {
    answer is not :answered(_) or any radio in 0..heard.size {
      job.mesh.names.get(radio) == name and heard[radio].last_answer is not :silent
    }
  }
}

pub spec fn is_truthful(job: Job, heard: [Heard]) -> Bool {
  heard.size == job.mesh.size()
    and every radio in 0..heard.size { has_said(job, radio, heard[radio].last_answer) }
}

pub spec fn adds_only_truth(job: Job, earlier: [Heard], later: [Heard]) -> Bool {
  later.size == earlier.size and every radio in 0..later.size {
    later[radio].last_answer == earlier[radio].last_answer
      or has_said(job, radio, later[radio].last_answer)
  }
}
