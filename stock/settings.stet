// The settings that a stock starts with, and how they're read and changed.
part of reorder

pub data Rate { units: Units, per: Duration } where per > 0s

pub data Settings {
  // First guesses, which give way to what's learned.
  delivery_time: Duration,
  demand: Rate = Rate { units: 0, per: 1s },

  pack_sizes: PackSizes = [1],

  // How often you call `reorder`. Leave it at zero if you call it after every report.
  review_interval: Duration = 0s,

  // How long a surplus lasts before the target is cut. To keep stock for a peak, make it longer
  // than the time between peaks. The default is 12 times the delivery time and review interval, or
  // 7 days if that's longer. If you close for longer than the default, set it longer too.
  long_surplus: Duration? = none,

  // The target stays within these. Whole packs can take the stock above it by less than a pack.
  // What's owed to waiting requests is ordered besides.
  min_target: PositiveUnits = 1,
  max_target: PositiveUnits = max_units,
} where delivery_time > 0s and review_interval >= 0s and min_target <= max_target

// The Settings that a stock goes on using, which are all but the first guesses. None has a default
// here, so a change can't reset one by leaving it out.
pub data CurrentSettings {
  pack_sizes: PackSizes,
  review_interval: Duration,
  long_surplus: Duration?,  // It's none for the default.
  min_target: PositiveUnits,
  max_target: PositiveUnits,
}

pub type SettingsRefusal =
  | negative_review_interval
  | limits_crossed
  | target_outside_limits(target: Units)

pub SettingsRefusal is Shown {
  fn text(self) -> Text {
    match self {
      :negative_review_interval => "the review interval can't be negative"
      :limits_crossed => "the lower limit can't be above the upper limit"
      :target_outside_limits(target) => "the limits have to allow the present target of {target}"
    }
  }
}

// Goes by these settings from now on. Start from `settings()` to change only some of them. The
// target only moves in `reorder`, so limits that leave it out are refused.
pub fn Stock.change_settings(edit self, wanted: CurrentSettings) fails SettingsRefusal {
  spec before = (old self).settings()

  claim succeeds
    == (wanted.review_interval >= 0s and wanted.min_target <= @target() <= wanted.max_target)
  claim if fails or wanted == before { identical(self, old self) }
  claim if succeeds {
    @pack_sizes == wanted.pack_sizes
      and @target.least == wanted.min_target
      and @target.most == wanted.max_target
  }

  // A time is either stored as it's given, or already read that way and is left alone.
  claim if succeeds and wanted.review_interval != before.review_interval {
    identical(@review_seconds, wanted.review_interval.float_seconds())
  } else {
    identical(@review_seconds, old @review_seconds)
  }

  claim if succeeds and wanted.long_surplus != before.long_surplus {
    identical(@long_surplus_seconds, wanted.long_surplus?.float_seconds())
  } else {
    identical(@long_surplus_seconds, old @long_surplus_seconds)
  }

  // Nothing but the settings changes.
  claim @target.differs_only_in_limits(old @target)
  claim identical(self, Stock {
    ..old self,
    pack_sizes: @pack_sizes,
    review_seconds: @review_seconds,
    long_surplus_seconds: @long_surplus_seconds,
    target: @target,
  })

  if wanted.review_interval < 0s { fail :negative_review_interval }
  if wanted.min_target > wanted.max_target { fail :limits_crossed }
  if not (wanted.min_target <= @target() <= wanted.max_target) {
    fail :target_outside_limits(@target())
  }

  // A very long time is rounded as it's read, so storing it again could change it.
  current = @settings()
  if wanted.review_interval != current.review_interval {
    @review_seconds = wanted.review_interval.float_seconds()
  }

  if wanted.long_surplus != current.long_surplus {
    @long_surplus_seconds = wanted.long_surplus.map(long => long.float_seconds())
  }

  @pack_sizes = wanted.pack_sizes
  @target.set_limits(wanted.min_target, wanted.max_target)
}

// A time of more than 70 years may be rounded, by less than a millisecond.
pub fn Stock.settings(self) -> CurrentSettings {
  claim result.pack_sizes == @pack_sizes
  claim result.min_target == @target.least and result.max_target == @target.most
  claim result.review_interval == Duration.from_float_seconds(@review_seconds)
  claim if @long_surplus_seconds is some(seconds) {
    result.long_surplus == Duration.from_float_seconds(seconds)
  } else {
    result.long_surplus is none
  }

  CurrentSettings {
    pack_sizes: @pack_sizes,
    review_interval: duration_of(@review_seconds),
    long_surplus: @long_surplus_seconds.map(seconds => duration_of(seconds)),
    min_target: @target.least,
    max_target: @target.most,
  }
}
