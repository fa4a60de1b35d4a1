part of printing

spec fn Part.text(self, number: Int) -> [u8] {
  @caption.le_bytes()[..@caption_size] + if @digit_mask == 0 { "" } else { signed_decimal(number) }
}

spec fn Part.is_for(self, is_written: Bool, caption: [u8]) -> Bool {
  @caption.le_bytes()[..@caption_size] == (if is_written { caption } else { "" })
    and (@digit_mask != 0) == is_written
}

spec fn are_parts_for(
  parts: [Part; 4],
  has_volume: Bool,
  has_issues: Bool,
  has_two_volumes: Bool,
  has_two_issues: Bool,
) -> Bool {
  parts[0].is_for(has_volume, "v.")
    and parts[1].is_for(has_issues, if has_volume { ":no." } else { "no." })
    and parts[2].is_for(has_two_volumes, if has_issues { "-v." } else { "-" })
    and parts[3].is_for(has_issues and has_two_issues, if has_two_volumes { ":no." } else { "-" })
}

proof fn parts_spell_span(parts: [Part; 4], first: Place, last: Place) {
  spec has_volume = first.volume != no_volume
  spec has_issues = not (has_volume and first.opens_volume and last.closes_volume)
  spec has_two_volumes = first.volume != last.volume

  require no_volume <= first.volume <= last.volume
  require are_parts_for(
    parts,
    has_volume,
    has_issues,
    has_two_volumes,
    has_two_volumes or first.number != last.number,
  )

  claim parts[0].text(max(first.volume, 0))
      + parts[1].text(first.number)
      + parts[2].text(max(last.volume, 0))
      + parts[3].text(last.number)
    == numbering.text_between(first, last)
}
