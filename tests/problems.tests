// The words that each problem is shown in.
import ../drafts { Problem }

fn shown(problem: Problem) -> Text { "{problem}" }

test shown {
  :other_document         => "the handle belongs to another document"
  :closed                 => "the draft has been committed or canceled"
  :removed                => "the folder or stream has been removed"
  :read_only              => "the saved document can only be changed through a draft"
  :busy                   => "that's open in another draft"
  :inner_draft_open       => "a draft inside this one is still open"
  :not_found("Veni")      => `nothing is named "Veni"`
  :already_exists("Veni") => `something is already named "Veni"`
  :not_a_folder("words")  => `"words" isn't a folder`
  :not_a_stream("Veni")   => `"Veni" isn't a stream`
  :into_itself            => "a folder can't be moved into itself"
  :different_drafts       => "the two folders aren't in the same draft"
  :too_large(5)           => "the stream is over the limit of 5 bytes"
  :not_in_parent          => "the draft's parent doesn't have that folder or stream"
  :not_removed            => "that, or something in it, has only been renamed or moved"
}
