import storage
import ./rules/assistance { Assistance }

live saved_assistance = storage.slot("assistance", Assistance.battery)

pub live help = @saved_assistance.value

pub fn set_help(choice: Assistance) { @saved_assistance.set(choice) }
