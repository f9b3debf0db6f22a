// Everything that the transcriber hears: short sentences, with no color, symbols or redrawing.
import printf

// A file's name or a converter's message can't start a new line or move the cursor.
pub fn say(line: Str) { Console.print(printf.replace_control_chars(line)) }
