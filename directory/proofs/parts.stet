part of parts

proof fn all_are_kept(parts: Parts, index: Int) {
  require parts.lead.size == parts.bits().size, 0 <= index < stretches_for(parts.bits().size)

  spec own = stretch_of(parts.bits(), index)
  claim parts.crowded.bits() == parts.bits()
  claim suits(:crowded, total_of(own, true), own.size)
}
