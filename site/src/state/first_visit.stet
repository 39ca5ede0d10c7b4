// Whether the page still has the example that it opens with.
import ../rules/example { example_cabin, example_plan }
import ./family
import ./renaming

// It stops being the example once it has been given another name.
pub live is_example = renaming.name_before == example_cabin

pub live is_untouched = @is_example and family.plan == example_plan(family.plan.year)
