// The terms for places on a sheet. Rows and columns are counted from 0.

pub type Axis = rows | columns

pub table Axis.other(self) -> Axis {
  :rows    => :columns
  :columns => :rows
}
