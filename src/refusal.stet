// Why a run won't use its --state folder. It then reads no input, and leaves the folder alone.
import io
import ./group { MinPeople }

pub type Refusal =
  | in_use
  | not_a_folder
  | not_ours
  | damaged
  | unreadable(io.Error)
  | unfinished_batch(Text)
  | kept_with(MinPeople)

table reason_for(refusal: Refusal) -> LogLine {
  :in_use                 => "another worker is using it"
  :not_a_folder           => "it isn't a folder"
  :not_ours               => "it has other things in it, and isn't a worker's"
  :damaged                => "it's damaged"
  :unreadable(cause)      => "{cause}"
  :unfinished_batch(name) => "--batch {name} is unfinished, so repeat that first"
  :kept_with(min_people)  => "it has reports that were kept with --min-people {min_people}"
}

pub Refusal is Shown {
  fn text(self) -> LogLine { "the --state folder can't be used: {reason_for(self)}" }
}
