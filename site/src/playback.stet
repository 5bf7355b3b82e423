// The page's one playhead.
import ./animal/routine { Frame }
import ./playhead { Playhead }

pub var playhead = Playhead(not Window.matches_media("(prefers-reduced-motion: reduce)"))

pub live frame: Frame = @playhead.frame
pub live is_playing = @playhead.is_playing

pub fn advance(seconds: F64) { @playhead.advance(seconds) }

pub fn play() { @playhead.play() }

pub fn hold_still() { @playhead.hold_still() }

pub fn pause() { @playhead.pause() }

pub fn pause_on(frame: Frame) { @playhead.pause_on(frame) }
