test "a rest doubles up to half a minute, or quadruples while a service is too busy" {
  (setback, rests): (Setback, List<Duration>) = each(
    (:rejected, [250ms, 500ms, 1s, 2s, 4s, 8s, 16s, 30s, 30s]),
    (:busy, [250ms, 1s, 4s, 16s, 30s, 30s]),
  )
  var history = History()
  for rest in rests {
    expect RetryPolicy().note_failure(edit history, setback, may_be_mended: false) == rest
  }
}
