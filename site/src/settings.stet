import storage
import ./rules/assistance { Assistance }

live saved_assistance = storage.slot("assistance", Assistance.battery)
live saved_sound = storage.slot("sound", true)

pub live help = @saved_assistance.value

// This is a function, so that a claim can say that it was asked.
pub fn has_sound() -> Bool { @saved_sound.value }

pub fn set_help(choice: Assistance) { @saved_assistance.set(choice) }
pub fn toggle_sound() { @saved_sound.set(not has_sound()) }
