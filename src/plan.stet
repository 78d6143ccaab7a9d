// What a chief's plan for the walk is made of. A form shows the message that follows each `where`.

pub type PostName = Text
  where not it.is_blank() and it.char_count() <= 60, "Enter a name of up to 60 characters."

pub type Landmark = Text where it.char_count() <= 160, "Keep the landmark to 160 characters."

// Walkers reach the posts in the order of their positions.
pub data Post { name: PostName, landmark: Landmark, position: Int }
