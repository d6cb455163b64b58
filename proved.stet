// The rules in NOTES.md that take several calls. A release proves the modules that this file
// imports. They're only here for their proofs, and users can't import them.
import ./proved_frames
import ./proved_listening
