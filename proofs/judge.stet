part of judge

pub proof fn Judge.dithers_smooth(self, plan: Plan, site: Site) {
  require @suits(plan), site.index < @limits.size, site.pace >= @limits[site.index].smooth_from
  claim every c in 0..3 { @dithers(plan, site, c) }
}
