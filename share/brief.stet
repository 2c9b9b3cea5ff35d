// What a mentor gives every editor. A form shows the message that follows each `where`.

pub type Title = Text
  where not it.is_blank() and it.char_count() <= 60, "Enter a title of up to 60 characters."

pub type Prose = Text where it.char_count() <= 600, "Keep this to 600 characters."

pub data Story { title: Title, premise: Prose = "" }

pub data Brief { story: Story }
