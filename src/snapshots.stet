// A list of saved villages, packed so that saving one seldom allocates.
import ./stocks { Stocks }
import ./surplus { Surplus, surplus_bytes }
import ./village { Job, Snapshot, job_bytes }

type Row { stock: Stocks, first_job: u32, job_count: u16, now: u16 }

const row_bytes = 24

// Either all of them have a surplus or none has. Those are kept to one side, so that the rows of
// most designs are no larger for them.
pub type Snapshots { rows: List<Row> = [], jobs: List<Job> = [], surpluses: List<Surplus> = [] }

pub fn Snapshots.new() -> Snapshots { Snapshots {} }

pub inline fn Snapshots.size(self) -> Size { @rows.size }

pub inline fn Snapshots.bytes(self) -> Int {
  @rows.size * row_bytes + @jobs.size * job_bytes + @surpluses.size * surplus_bytes
}

pub inline fn Snapshots.get(self, i: Size) -> Snapshot {
  row = @rows[i]
  jobs = @jobs[Int(row.first_job)..Int(row.first_job) + row.job_count]
  Snapshot { now: row.now, stock: row.stock, jobs, surplus: @surpluses.get(i) }
}

pub inline fn Snapshots.push(edit self, snapshot: Snapshot) {
  claim @size() == old @size() + 1
  claim if old @surpluses.size == (if snapshot.surplus is none { 0 } else { old @size() }) {
    @get(@size() - 1) == snapshot
  }

  claim (old @rows).is_prefix_of(@rows) and @jobs == old @jobs + snapshot.jobs

  Snapshot { now, stock, jobs, surplus } = snapshot
  @rows.push(Row { stock, first_job: u32(@jobs.size), job_count: u16(jobs.size), now })

  // For a lone job, a push is quicker.
  if jobs.size == 1 { @jobs.push(jobs[0]) } else { @jobs.extend(jobs) }
  if surplus is some(held) { @surpluses.push(held) }
}

pub fn Snapshots.overwrite(edit self, i: Size, from: Size) {
  @rows[i] = @rows[from]
  if not @surpluses.is_empty() { @surpluses[i] = @surpluses[from] }
}

// The jobs of those that it drops stay until it's cleared.
pub fn Snapshots.truncate(edit self, size: Size) {
  @rows.truncate(size)
  @surpluses.truncate(size)
}

pub inline fn Snapshots.clear(edit self) {
  @rows.clear()
  @jobs.clear()
  @surpluses.clear()
}
