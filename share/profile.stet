// What an officer records about a household. A form shows the message that follows each `where`.
import ./events { Note }
import ./terms { Name, Phone }

pub type People = Int where 1 <= it <= 30, "Enter from 1 to 30 people."

pub data Profile { name: Name, size: People, phone: Phone?, note: Note = "" }
