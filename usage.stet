// Works out how much of a resource, such as memory or floor space, some work could need at once.

pub module

// Every call gives an answer or a refusal. Without `must not panic`, nothing limits the recursions.
must not panic
must terminate

import ./bounds
import ./hill
import ./interleaving
import ./parallel
import ./pool
import ./profile
import ./queue
import ./task
import ./work

pub type Profile = profile.Profile
pub type Task = task.Task
pub type Hill = hill.Hill
pub type SideBySide = parallel.SideBySide
pub type Turn = interleaving.Turn
pub type Queue = queue.Queue
pub type Entry = queue.Entry
pub type Workers = queue.Workers
pub type MostWorkers = queue.MostWorkers
pub type WorstMoment = queue.WorstMoment
pub type UnderWay = queue.UnderWay
pub type Count = bounds.Count
pub type TooLarge = bounds.TooLarge

// These are only for claims.
pub type Work = work.Work
pub type Run = work.Run
pub type Job = pool.Job
pub type Started = pool.Started
pub type PoolState = pool.PoolState
