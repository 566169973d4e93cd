import json { Json }

// The words from `start` up to, but not including, `end`, counted from 0.
pub data Span { start: Size, end: Size } where start <= end
pub Span is Json

pub fn Span.size(self) -> Size { @end - @start }

pub fn Span.has(self, word: Int) -> Bool { @start <= word < @end }
