// The record of a finished lesson.
import ./sitting { Answer }

pub data Card { finished_at: Moment, answers: List<Answer> }
