import ../rules/hawk { is_exposed }
import ./fur

test "each shelter is drawn over just the patches that it hides from a hawk" {
  shelter = each(Shelter.all)
  for patch in 0..40 {
    expect fur.middle_of(patch).is_inside(cover_of(shelter)) == not is_exposed(patch, shelter)
  }
}
