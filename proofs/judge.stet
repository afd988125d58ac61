part of judge

pub proof fn Judge.smooth_is_dithered(self, plan: Plan, site: Site) {
  require @suits(plan), site.index < @limits.size, site.pace >= @limits[site.index].smooth_from
  claim every c in 0..3 { @should_dither(plan, site, c) }
}
