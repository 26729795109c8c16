// Saves a live game, if `--record` asked for that.
import io
import ./live { LiveGame }
import ./record_file { RecordFile }

pub type Recorder {
  file: RecordFile?,  // none once it has been used
  pub readonly failure: io.Error? = none,
}

pub fn Recorder.new(take file: RecordFile?) -> Recorder { Recorder { file } }

// Only the first call does anything, whether or not it succeeds. It works after a signal too.
pub fn Recorder.save_once(edit self, live: LiveGame) {
  file = @file.take() else return
  as_cleanup(() => file.keep(live.recording())) catch e { @failure = e }
}
