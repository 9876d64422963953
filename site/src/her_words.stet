// How she greets the cashier, and whether the page speaks for her.
import json { Json }
import storage
import ./voice { Voice }

data Words is Json {
  greeting: Text = "Hello. I don't use speech, so please read this. I may need a little time.",
  is_spoken: Bool = false,
}

live saved = storage.slot("picture-basket-words", Words {}, shows_notice: false)

pub live greeting = @saved.value.greeting
pub live is_spoken = @saved.value.is_spoken
pub live is_unsaved = @saved.has_failed

pub fn set_greeting(text: Str) { @saved.change(it => it.greeting = text) }

pub fn set_spoken(is_on: Bool) { @saved.change(it => it.is_spoken = is_on) }

pub fn say_aloud(words: Str) {
  if @is_spoken { Voice.say(words) }
}
