// Why the conversion's steps add up to a drawing that keeps the rules.
part of conversion

// Each placement is to print as it did, on a permitted layer that only its own group has.
spec fn Conversion.is_planned(self, survey: Survey, standard: Standard) -> Bool {
  opaque
  @outcomes.size == survey.placements.size
    and has_only_client_layers(@drawing, standard)
    and every number, placement in survey.placements {
      wanted = @outcomes[number].appearance
      group = group_of(placement, standard)
      wanted.hidden_on == placement.appearance.hidden_on
        and wanted.style == placement.appearance.style
        and @drawing.layers.get(wanted.layer) is some(layer)
        and layer.hidden_on == wanted.hidden_on
        and standard.styles.has(group.base)
        and is_name_for(wanted.layer, group.base, standard)
        and every other, outcome in @outcomes {
          if outcome.appearance.layer == wanted.layer {
            group_of(survey.placements[other], standard) == group
          }
        }
    }
}
