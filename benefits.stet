// Decides which drivers have earned benefits, and through what date.
//
// `History.of(events)` checks one driver's events, and `Standing.of(policy, history, day)` gives
// their standing at the end of that day. demo/library.stet is a whole program that uses both.
// `Timeline.of(policy, history, day)` gives the state of each of their days, as it's known then.
pub module

import ./src/average
import ./src/calendar
import ./src/history
import ./src/policy
import ./src/standing
import ./src/timeline

// Days and hours.
pub type Day = calendar.Day
pub type Span = calendar.Span
pub type Hours = average.Hours

// The company's rules.
pub type Policy = policy.Policy
pub type ThresholdChange = policy.ThresholdChange
pub type ThresholdChanges = policy.ThresholdChanges
pub type Regular = policy.Regular
pub type Newcomer = policy.Newcomer
pub type NewcomerStart = policy.NewcomerStart
pub type WeeklyHours = average.WeeklyHours
pub type Weeks = policy.Weeks
pub type Months = policy.Months
pub type WaitMonths = policy.WaitMonths

// What happened to a driver.
pub type History = history.History
pub type Event = history.Event
pub type Shift = average.Shift
pub type ShiftHours = average.ShiftHours
pub type Spell = history.Spell

// What they've earned.
pub type Standing = standing.Standing
pub type Status = standing.Status
pub type Outcome = standing.Outcome
pub type Verdict = standing.Verdict
pub type Average = average.Average
pub type Period = policy.Period
pub type Kind = policy.Kind

// Their coverage across a range of dates.
pub type Timeline = timeline.Timeline
pub type State = timeline.State
pub type Stretch = timeline.Stretch
pub type Change = timeline.Change
pub type Month = timeline.Month
pub type Coverage = timeline.Coverage

// The failures of `History.of`, `Standing.of` and `Timeline.of`.
pub type Inconsistent = history.Inconsistent
pub type Conflict = history.Conflict
pub type OutsideCalendar = calendar.OutsideCalendar
