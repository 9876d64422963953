// The space that something has to be laid out in, in CSS pixels.
pub data Room { width: Size, height: Size }
