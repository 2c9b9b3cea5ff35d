// What a mentor gives every editor. A form shows the message that follows each `where`.
import ./footage { Prose, Title }

pub data Story { title: Title, premise: Prose = "" }

pub data Brief { story: Story }
