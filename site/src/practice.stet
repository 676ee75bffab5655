// A lit kite that the player flies, to learn how each direction and each clue sounds.
import ./bearing { Bearing }
import ./clues { Clues }
import ./flute { Flute }
import ./synth { Hum }

// Which of the clues go with the kite.
pub table Mode | label: Str {
  both         | "Both clues"
  timing       | "Timing only"
  loudness     | "Loudness only"
  opposed      | "Opposed"
}

pub data Practice { flute: Flute = :low, mode: Mode = :both }

pub fn Practice.clues(self, aim: Bearing) -> Clues {
  claim result.timing == if @mode == :loudness { 0 } else { aim }
  claim result.loudness == if @mode == :timing { 0 } else if @mode == :opposed { -aim } else { aim }

  match @mode {
    :both => Clues.at(aim)
    :timing => Clues { timing: aim, loudness: 0 }
    :loudness => Clues { timing: 0, loudness: aim }
    :opposed => Clues { timing: aim, loudness: -aim }
  }
}

pub fn Practice.hum(self, aim: Bearing) -> Hum {
  claim result.flute == @flute and result.place == :sky(@clues(aim))

  Hum { flute: @flute, note: :a, place: :sky(@clues(aim)) }
}
