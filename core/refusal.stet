// Why a class, a cast or a lookup was refused.

pub type Reason =
  | duplicate_class
  | duplicate_parent
  | duplicate_field
  | duplicate_method
  | invalid_field
  | too_large
  | too_many_parts
  | partly_shared
  | competing_overrides
  | not_a_base
  | ambiguous_cast
  | no_such_field
  | ambiguous_field
  | no_such_method
  | ambiguous_method
  | through_shared_base

// The names of the classes on the way from a class down to one of its parts, including both ends.
pub type InheritancePath = List<Text>

// `class` is the class that was being added or asked about. `name` is the member or the other class
// that's at fault, if there is one. If several parts compete, `paths` has a path to each.
pub data Refusal { reason: Reason, class: Text, name: Text = "", paths: List<InheritancePath> = [] }

pub Refusal is Shown {
  fn text(self) -> Text {
    paths = @paths.map(path => path.join(" -> ")).join("; ")
    match @reason {
      :duplicate_class => "there is already a class named {@class}"
      :duplicate_parent => "{@class} lists the parent {@name} twice"
      :duplicate_field => "{@class} declares the field {@name} twice"
      :duplicate_method => "{@class} declares the method {@name} twice"
      :invalid_field =>
        "{@class}.{@name} has a negative size, or an alignment that isn't a power of two"
      :too_large => "an object of {@class} would be too large for the target"
      :too_many_parts => "an object of {@class} would have more parts than max_parts allows"
      :partly_shared => "{@class} inherits {@name} both as shared and as unshared: {paths}"
      :competing_overrides => "{@class} inherits competing overrides of {@name}: {paths}"
      :not_a_base => "{@name} isn't a base of {@class}"
      :ambiguous_cast => "the cast to {@name} is ambiguous in {@class}: {paths}"
      :no_such_field => "{@class} has no field {@name}"
      :ambiguous_field => "the field {@name} is ambiguous in {@class}: {paths}"
      :no_such_method => "{@class} has no method {@name}"
      :ambiguous_method => "the method {@name} is ambiguous in {@class}: {paths}"
      :through_shared_base => "{@name} is at no fixed distance from {@class}, as it's reached through a shared base: {paths}"
    }
  }
}
