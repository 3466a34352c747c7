// Replacing the script with a new draft.
part of production

// A scene that's cut from the script goes with its takes. The form tries this on a copy of the
// film, to show the warnings first.
pub fn Production.revise(edit self, source: Str) -> Warnings {
  spec before = mend(old @script, old @source).script
  spec pairs = pair_scenes(mend(old @script, old @source).to_pair, screenplay.parse(source).scenes)
  claim identical(@cards, old @cards)
  claim @source == source and @title == screenplay.parse(source).title
  claim @script == with_takes_carried(before, screenplay.parse(source).scenes, pairs)
  claim result.lost.clips == takes_lost(before, @script)
  claim result.lost.lined_speeches == speeches_lost(before, @script)
  claim are_the_moves(result.moves, before, pairs, @script)
  claim are_the_recounts(result.recounts, before, pairs, @script)

  // No take or mark is made up, and none goes, or moves to another heading, without a warning.
  claim are_within(@script, before)
  claim if is_silent(result) { stay_under_heading(before, @script) }

  draft = screenplay.parse(source)
  mended = mend(@script, @source)
  origins = pair_scenes(mended.to_pair, draft.scenes)
  @script = with_takes_carried(mended.script, draft.scenes, origins)
  @title = draft.title
  @source = source
  warnings_about(mended.script, origins, @script)
}
