// Each season's deliveries are a request of their own. This proves that they don't overlap.
part of delivery

// `schedules` has the answer for each of the open seasons, from the same records, whatever their
// crews. By no day have they all delivered more of a batch than its projection counts by then.
pub proof fn no_plant_goes_early_or_twice(
  schedules: [Schedule],
  outlooks: [Outlook],
  plans: [Plan],
  labors: [Labor],
  source: Outlook,
  batch: Growing,
  day: Int,
  today: Int,
) {
  require lots.has_each_batch_once(outlooks) and outlooks.has(source) and source.batches.has(batch)
  require not plans.is_empty() and are_made_for(schedules, outlooks, plans, labors, today)
  require batch.progress.ready_by(day, source.rates(), today) returns _
  claim schedules.sum(it => delivered(it.lines, :by_day(source.source_id, :batch(batch.id), day)))
    <= batch.progress.ready_by(day, source.rates(), today)

  shares_follow_on(schedules, outlooks, plans, labors, source.source_id, batch.id, day, today)
}

pub spec fn are_made_for(
  schedules: [Schedule],
  outlooks: [Outlook],
  plans: [Plan],
  labors: [Labor],
  today: Int,
) -> Bool {
  schedules.size == plans.size and labors.size == plans.size and every at in 0..plans.size {
    schedule(outlooks, plans[..at], plans[at], labors[at], today) returns _
      and schedule(outlooks, plans[..at], plans[at], labors[at], today) == schedules[at]
  }
}

// Each season's part of a source's line begins where the last one's ended.
proof fn shares_follow_on(
  schedules: [Schedule],
  outlooks: [Outlook],
  plans: [Plan],
  labors: [Labor],
  source: Int,
  batch: Int,
  day: Int,
  today: Int,
) {
  require are_made_for(schedules, outlooks, plans, labors, today)
  require lots.in_stock(outlooks, today) returns _
  claim schedules.sum(it => delivered(it.lines, :by_day(source, :batch(batch), day)))
    <= lots.ready_after(
      lots.in_stock(outlooks, today),
      0,
      planning.stock_promised(plans, source),
      source,
      :batch(batch),
      day,
    )

  if plans.is_empty() { return }
  last = plans.size - 1
  shares_follow_on(
    schedules[..last],
    outlooks,
    plans[..last],
    labors[..last],
    source,
    batch,
    day,
    today,
  )
}
